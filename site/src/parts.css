ul { display: grid; gap: 3px; margin: 0; padding: 0; list-style: none; }

li {
  --tint: #8cc6ea;
  display: grid;
  grid-template-columns: 2.7rem 1fr 2.4rem 4rem 14px;
  gap: 5px;
  align-items: center;
  margin: 0;
  font-variant-numeric: tabular-nums;
}

li.warm { --tint: #f6b35e; }

.gauge { position: relative; height: 6px; border-radius: 3px; background: #ffffff14; }

.fill { position: absolute; inset: 0 auto 0 0; border-radius: 3px; background: var(--tint); transition: width 0.9s; }

.size, small { text-align: right; white-space: nowrap; }

small { color: var(--tint); }

.held { display: grid; color: #8cc6ea; font-size: 12px; }

.goal { position: absolute; top: -3px; width: 2px; height: 12px; background: #fff; }

.range { position: absolute; top: -3px; height: 12px; border: solid #d9c8ff; border-width: 0 1px; background: #b79cff66; }

.wanted { display: flex; grid-area: 2 / 2 / auto / -1; gap: 4px; align-items: center; margin-top: -7px; color: #c9b4ff; font-size: 0.87em; }

.wanted.met { color: #9be3b0; }

.wanted [role="img"] { display: grid; }
