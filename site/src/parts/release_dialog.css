.ticks { display: grid; gap: 0.4rem; max-height: 40dvh; padding: 3px; overflow: auto; overflow-wrap: anywhere }
