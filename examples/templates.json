{"blocks": [
  {"type": "heading", "level": 1, "content": [{"type": "text", "text": "Templates"}]},
  {"type": "list", "ordered": true, "items": [[{"type": "paragraph", "content": [{"type": "text", "text": "Create "}, {"type": "bold", "content": [{"type": "text", "text": "sub"}]}, {"type": "text", "text": "folders, each with an __init__.py."}]}, {"type": "list", "ordered": false, "items": [[{"type": "paragraph", "content": [{"type": "text", "text": "Stamp them with "}, {"type": "code", "text": "echo `date`"}, {"type": "text", "text": "."}]}]]}], [{"type": "paragraph", "content": [{"type": "text", "text": "Add a raw field:"}]}, {"type": "literal", "text": "{{{\n  name\n}}}"}]]}
]}
