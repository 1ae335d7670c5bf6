"""What the scripts in test/ share. No script imports another."""
