.lead-story { min-height: 2.5em; }
.strip-note { padding-left: 2.2rem; font-size: 0.75rem; text-align: center; text-wrap: balance; }
