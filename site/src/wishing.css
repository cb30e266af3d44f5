b { color: #ffd591; }

.news { padding: 10px 12px; border-radius: 10px; background: #f2b45c22; color: #fdeccd; }

.needs { display: flex; flex-wrap: wrap; gap: 5px; }

.badge:not(.success) { background: #ffffff1a; }

.needs [role="img"] { display: grid; }

small { display: block; }

.unborn :global(canvas) { opacity: 0.6; }
