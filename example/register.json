{
  "visits": [
    {"village": "Boa Vista", "date": "2027-03-10"},
    {"village": "São Tomé", "date": "2027-03-14"},
    {"village": "Nazaré", "date": "2027-03-19"},
    {"village": "São Tomé", "date": "2027-07-18"},
    {"village": "Nazaré", "date": "2027-07-23"}
  ],
  "couples": [
    {"partners": ["ana", "joao"], "village": "Boa Vista"},
    {"partners": ["rita", "caio"], "village": "São Tomé"},
    {"partners": ["lia", "davi"], "village": "Nazaré"}
  ],
  "people": [
    {"id": "jose", "name": "José Lima"},
    {"id": "rosa", "name": "Rosa Lima"},
    {"id": "bento", "name": "Bento Souza"},
    {"id": "clara", "name": "Clara Souza"},
    {"id": "hugo", "name": "Hugo Pinto"},
    {"id": "dora", "name": "Dora Pinto"},
    {"id": "ivo", "name": "Ivo Lima"},
    {"id": "eva", "name": "Eva Lima"},
    {"id": "maria", "name": "Maria Lima", "father": "jose", "mother": "rosa"},
    {"id": "pedro", "name": "Pedro Lima", "father": "jose", "mother": "rosa"},
    {"id": "raul", "name": "Raul Souza", "father": "bento", "mother": "clara"},
    {"id": "ines", "name": "Inês Pinto", "father": "hugo", "mother": "dora"},
    {"id": "nuno", "name": "Nuno Lima", "father": "ivo", "mother": "eva"},
    {"id": "ana", "name": "Ana Souza", "father": "raul", "mother": "maria"},
    {"id": "joao", "name": "João Lima", "father": "pedro", "mother": "ines"},
    {"id": "rita", "name": "Rita Souza", "father": "raul", "mother": "maria"},
    {"id": "caio", "name": "Caio Lima", "father": "nuno", "mother": "ines"},
    {"id": "lia", "name": "Lia Lima", "father": "pedro", "mother": "ines"},
    {"id": "davi", "name": "Davi Souza", "father": "raul"},
    {"id": "tito", "name": "Tito Alves"},
    {"id": "nina", "name": "Nina Costa"}
  ],
  "marriages": [
    {"id": "rita-tito", "spouses": ["rita", "tito"], "ending": "death"},
    {"id": "davi-nina", "spouses": ["davi", "nina"]}
  ],
  "certificates": [
    {"kind": "baptism", "about": "ana", "issued": "2026-12-02"},
    {"kind": "baptism", "about": "rita", "issued": "2026-12-02"},
    {"kind": "baptism", "about": "caio", "issued": "2026-06-20"},
    {"kind": "baptism", "about": "lia", "issued": "2026-12-08"},
    {"kind": "baptism", "about": "davi", "issued": "2026-12-08"}
  ],
  "lost_records": [
    {"kind": "baptism", "about": "joao"},
    {"kind": "death", "about": "tito"}
  ],
  "statements": [
    {"kind": "baptism", "about": "joao", "witness": "dora", "given": "2026-11-20"},
    {"kind": "baptism", "about": "joao", "witness": "nuno", "given": "2026-11-20"},
    {"kind": "death", "about": "tito", "witness": "bento", "given": "2026-11-24"}
  ],
  "permissions": [
    {
      "reference": "14/2026",
      "partners": ["ana", "joao"],
      "granted": "2026-12-15",
      "obstacle": {"type": "tie", "kind": "blood", "through": ["jose", "rosa"], "generations": [2, 2]}
    }
  ]
}
