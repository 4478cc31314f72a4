[
  {
    "name": "small talk",
    "occasion": "walk",
    "pool": [
      {"id": "view", "text": "I never tire of this view."},
      {"id": "goats", "text": "The goats made this path. We only borrow it."},
      {"id": "boots", "text": "Those boots new? They squeak like it."}
    ]
  },
  {
    "name": "rain",
    "occasion": "walk",
    "required": [{"equals": ["weather", "rain"]}],
    "cooldown": 120,
    "pool": [
      {"id": "hood", "text": "Hood up. This won't pass soon."},
      {"id": "moss", "text": "Well, the moss is happy."}
    ]
  },
  {
    "name": "wet ridge",
    "occasion": "walk",
    "required": [{"equals": ["weather", "rain"]}, {"at_least": ["height", 2000]}],
    "pool": [{"id": "rope", "text": "Wet rock up here. Keep a hand on the rope.", "once": true}],
    "remember": [{"set": ["warned", true]}],
    "remember_for": 30
  },
  {
    "name": "sympathy",
    "occasion": "slip",
    "pool": [{"id": "careful", "text": "Careful!"}]
  },
  {
    "name": "told you",
    "occasion": "slip",
    "required": [{"present": "warned"}],
    "optional": [{"when": {"equals": ["weather", "rain"]}, "weight": 2}],
    "once": true,
    "pool": [{"id": "told", "text": "What did I say about the rope?"}],
    "follow_up": {"occasion": "relent", "delay": 5, "patience": 30}
  },
  {
    "name": "apology",
    "occasion": "relent",
    "pool": [{"id": "sorry", "text": "Sorry. I fell there myself once."}]
  }
]
