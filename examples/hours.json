{"blocks": [
  {"type": "heading", "level": 1, "content": [{"type": "text", "text": "Opening hours"}]},
  {"type": "paragraph", "content": [
    {"type": "text", "text": "You can reach the support desk by phone on every working day, "},
    {"type": "text", "text": "from 09:00 - 17:00, or write to us at any time."}
  ]}
]}
