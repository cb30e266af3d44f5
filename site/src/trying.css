b { color: #c9b4ff; white-space: nowrap; }

p.over { padding: 10px 12px; border-radius: 10px; background: #b79cff26; color: #efe7ff; }
