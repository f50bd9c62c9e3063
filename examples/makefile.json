{"blocks": [
  {"type": "heading", "level": 1, "content": [{"type": "text", "text": "Building"}]},
  {"type": "literal", "text": "all:\n\tcc main.c"}
]}
