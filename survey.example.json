{
  "languages": ["en", "lg"],
  "questions": [
    {
      "name": "age",
      "answers": ["under-18", "18-29", "30-49", "50+"],
      "prompts": { "en": "How old are you?", "lg": "Olina emyaka emeka?" }
    },
    {
      "name": "sex",
      "answers": ["female", "male"],
      "prompts": { "en": "Are you a woman or a man?", "lg": "Oli mukazi oba musajja?" }
    },
    {
      "name": "district",
      "answers": ["gulu", "mbale", "wakiso"],
      "prompts": { "en": "Which district do you live in?", "lg": "Obeera mu disitulikiti ki?" }
    },
    {
      "name": "area",
      "answers": ["rural", "urban"],
      "prompts": { "en": "Do you live in a village or a town?", "lg": "Obeera mu kyalo oba mu kibuga?" }
    }
  ],
  "quotas": [
    { "name": "children", "target": 0, "group": { "age": ["under-18"] } },
    { "name": "under-thirty", "target": 300, "group": { "age": ["18-29"] } },
    { "name": "thirty-and-over", "target": 300, "group": { "age": ["30-49", "50+"] } },
    { "name": "rural-women", "target": 220, "group": { "area": ["rural"], "sex": ["female"] } },
    { "name": "rural-men", "target": 220, "group": { "area": ["rural"], "sex": ["male"] } },
    { "name": "urban", "target": 160, "group": { "area": ["urban"] } },
    { "name": "gulu", "target": 150, "group": { "district": ["gulu"] } },
    { "name": "mbale", "target": 150, "group": { "district": ["mbale"] } },
    { "name": "wakiso", "target": 300, "group": { "district": ["wakiso"] } }
  ]
}
