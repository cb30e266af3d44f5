ul { display: grid; gap: 3px; margin: 0; padding: 0; list-style: none; }

li {
  --tint: #8cc6ea;
  display: grid;
  grid-template-columns: 2.7rem 1fr 2.4rem 4rem 14px;
  gap: 5px;
  align-items: center;
  margin: 0;
  font-variant-numeric: tabular-nums;
}

li.warm { --tint: #f6b35e; }

.gauge { position: relative; height: 6px; border-radius: 3px; background: #ffffff14; }

.fill { position: absolute; inset: 0 auto 0 0; border-radius: 3px; background: var(--tint); transition: width 0.9s; }

.size, small { text-align: right; white-space: nowrap; }

small { color: var(--tint); }

.held { display: grid; color: #8cc6ea; font-size: 12px; }

.goal { position: absolute; top: -3px; width: 2px; height: 12px; background: #fff; }
