// Rulebooks in JSON, which several tests read.

// A plain list of rules.
pub const rules_json = """
  [
    \{"name": "greet", "occasion": "enter",
     "required": [\{"equals": ["room", "hall"]}, \{"absent": "busy"}],
     "optional": [\{"when": \{"between": ["hour", 6, 11]}, "weight": 2}],
     "pool": [\{"id": "welcome", "text": "Welcome!", "once": true}],
     "remember": [\{"add": ["visits", 1]}, \{"set": ["met", true]}],
     "follow_up": \{"occasion": "chat", "delay": 1.5}},
    \{"name": "chat", "occasion": "chat", "cooldown": 60,
     "pool": [\{"id": "weather", "text": "Nice day."}]}
  ]
  """

// An object with groups and rules.
pub const book_json = """
  \{"groups": [\{"name": "voice", "gap": 5},
              \{"name": "tips", "limit": \{"count": 3, "window": 60}}],
   "rules": [
     \{"name": "ouch", "occasion": "hit", "groups": ["voice"],
      "pool": [\{"id": "ouch", "text": "Ouch!"}]},
     \{"name": "tip", "occasion": "tip", "groups": ["tips"],
      "pool": [\{"id": "tip", "text": "Press H to heal."}]}]}
  """
