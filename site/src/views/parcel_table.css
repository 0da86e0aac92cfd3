/* A typed name may be one long word, which would push the figures out of the window. */
.corrected { display: block; min-width: 9rem; white-space: normal; overflow-wrap: anywhere }
