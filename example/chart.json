{
  "people": [
    { "name": "kato", "limit": 1000000000, "deputies": ["mori"] },
    { "name": "mori", "boss": "kato", "limit": 10000000 },
    { "name": "sato", "boss": "mori", "limit": 1000000, "deputies": ["ito", "suzuki"] },
    { "name": "ito", "boss": "sato" },
    { "name": "suzuki", "boss": "sato", "limit": 100000, "deputies": ["tanaka", "ito"] },
    { "name": "tanaka", "boss": "suzuki" },
    { "name": "ueda", "boss": "mori", "limit": 1000000, "deputies": ["ono", "mori"] },
    { "name": "abe", "boss": "kato", "limit": 1000000, "deputies": ["ono"] },
    { "name": "ono", "boss": "abe" },
    { "name": "hara", "boss": "kato" }
  ],
  "departments": [
    { "name": "sales", "head": "sato" },
    { "name": "it", "head": "ueda" },
    { "name": "finance", "head": "abe", "consulted_from": 1000000 },
    { "name": "legal", "head": "hara" }
  ]
}
