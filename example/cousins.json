{
  "visits": [{"village": "Boa Vista", "date": "2027-03-20"}],
  "couples": [{"partners": ["ana", "joao"], "village": "Boa Vista"}],
  "people": [
    {"id": "ana", "name": "Ana", "father": "raul", "mother": "maria"},
    {"id": "joao", "name": "João", "father": "pedro", "mother": "ines"},
    {"id": "maria", "name": "Maria", "father": "jose", "mother": "rosa"},
    {"id": "pedro", "name": "Pedro", "father": "jose", "mother": "rosa"},
    {"id": "raul", "name": "Raul", "father": "bento", "mother": "clara"},
    {"id": "ines", "name": "Inês", "father": "hugo", "mother": "dora"},
    {"id": "jose", "name": "José"}, {"id": "rosa", "name": "Rosa"},
    {"id": "bento", "name": "Bento"}, {"id": "clara", "name": "Clara"},
    {"id": "hugo", "name": "Hugo"}, {"id": "dora", "name": "Dora"}
  ],
  "certificates": [
    {"kind": "baptism", "about": "ana", "issued": "2026-12-02"},
    {"kind": "baptism", "about": "joao", "issued": "2026-12-02"}
  ]
}
