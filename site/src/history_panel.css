.made { margin: 0 0 1.25rem; }
.made li { padding-block: 0.3rem; }
.made code { margin-inline-end: 0.6rem; font-size: 0.9rem; font-weight: 600; }
.hint { max-width: none; margin-top: 0.6rem; }
.once { max-width: none; margin: 0 0 0.6rem; }
