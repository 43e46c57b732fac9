code { padding: 0; background: none; white-space: nowrap }
