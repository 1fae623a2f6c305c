[role="status"] { min-height: 1lh; margin: 0; }
