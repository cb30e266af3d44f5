small { display: block; }

h3 { margin: 0; white-space: nowrap; }

.feather { display: flex; gap: 3px; align-items: center; align-self: center; font-size: 0.85em; }

.feather, .record { color: #ffd591; }

/* The list opens at the first unsolved riddle, which may be a long way down. */
header { position: sticky; top: -24px; z-index: 1; margin-block: -10px; padding-block: 10px; background: inherit; }

header p { flex-basis: 100%; margin: 0; }

li button { scroll-margin-top: 112px; }
