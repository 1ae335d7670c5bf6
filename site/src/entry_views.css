.entry-button { height: auto; text-align: start; text-decoration: none; white-space: normal; }
.entry-button:hover { text-decoration: underline; }
.entry-button code { font-weight: 600; }
