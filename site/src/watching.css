.frame {
  position: absolute;
  inset: 0;
  display: grid;
  align-content: end;
  border: 4px solid #b79cff;
  box-shadow: inset 0 0 70px #2a1460;
  pointer-events: none;
}

.banner {
  display: flex;
  gap: 6px 16px;
  align-items: center;
  justify-content: center;
  padding: 6px 10px 2px;
  background: #2a1460e6;
  pointer-events: auto;
}

.banner p { margin: 0; color: #efe7ff; line-height: 1.25; }

button { flex: none; min-height: 42px; }
