{
  "limit": 2,
  "official": [
    "2020-03-01"
  ],
  "nights": [
    {
      "date": "2020-03-01",
      "sha256": "a0042234f6e0af6f0bc10f937f433def8bdcfc57eec56cf9b7bc66c76b18dbf4",
      "is_whole": false
    },
    {
      "date": "2020-03-02",
      "sha256": "cc0ca89f9033ca9587a5c7d4e359a856d970c3504af40dc2d6ea0aee62f976bc",
      "is_whole": false
    },
    {
      "date": "2020-03-03",
      "sha256": "39c94c8efbb6a201309b2abc834ef2862f3456351385eea16f960b55bc9eb8f7",
      "is_whole": true
    }
  ]
}
