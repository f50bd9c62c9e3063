{"blocks": [
  {"type": "heading", "level": 1, "content": [{"type": "text", "text": "Signing in"}]},
  {"type": "list", "ordered": true, "items": [[{"type": "paragraph", "content": [{"type": "text", "text": "Open "}, {"type": "bold", "content": [{"type": "text", "text": "Settings"}]}, {"type": "text", "text": "."}]}], [{"type": "paragraph", "content": [{"type": "text", "text": "Choose your account, or "}, {"type": "link", "target": "sign-up", "content": [{"type": "text", "text": "make one"}]}, {"type": "text", "text": "."}]}]]}
]}
