.salt {
  display: flex;
  align-items: center;
  justify-content: space-between;
  font-variant-numeric: tabular-nums;
}

.pinches { display: flex; gap: 5px; padding-left: 2px; }

.pinches i { width: 7px; height: 7px; background: #fff; rotate: 45deg; transition: opacity 0.2s; }

.pinches .spent { opacity: 0.15; }

.buttons { display: grid; grid-template-columns: 1fr var(--skip-width); gap: 8px; }

button { min-height: 42px; }
