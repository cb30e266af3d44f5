.frame {
  position: absolute;
  inset: 0;
  border: 4px solid #b79cff;
  box-shadow: inset 0 0 70px #2a1460;
  pointer-events: none;
}

.banner {
  position: relative;
  display: flex;
  grid-row: 2;
  flex-wrap: wrap;
  gap: 4px 16px;
  align-items: center;
  justify-content: center;
  margin: 0 4px 4px;
  padding: 6px 10px 2px;
  background: #2a1460e6;
}

.banner p { flex: 1 1 9rem; max-width: max-content; margin: 0; color: #efe7ff; line-height: 1.25; }

button { flex: none; min-height: 42px; }
