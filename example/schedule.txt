SCHEDULE FROM 2027-01-09

Ana Souza and João Lima (Boa Vista, 2027-03-10)
  Ready.

Rita Souza and Caio Lima (São Tomé, 2027-03-14)
  Paper needed: baptism record for Caio Lima.
      The certificate dated 2026-06-20 isn't in date at the visit.
      Send from 2027-01-09 to 2027-02-12.
      Once it's sent, enter its obstacle as {"type":"paper","kind":"baptism","about":"caio"}
  Paper needed: death record for Tito Alves.
      The record is lost.
      The rules would take 2 witnesses. Still needed: 1 witness.
      Hear the witnesses at the visit.

Lia Lima and Davi Souza (Nazaré, no date)
  For judgment, as no permission can clear it: marriage of Davi Souza to Nina Costa, with no recorded end.
      Send now.
      Once it's sent, enter its obstacle as {"type":"earlier_marriage","id":"davi-nina"}
  Permission needed: unknown ancestry, the mother of Davi Souza.
      Send from 2027-01-09 to 2027-05-24.
      Once it's sent, enter its obstacle as {"type":"unknown_parents","person":"davi","unknown":"mother"}
  Paper needed: baptism record for Lia Lima.
      The certificate dated 2026-12-08 isn't in date at the visit.
      Send from 2027-01-23 to 2027-06-23.
      Once it's sent, enter its obstacle as {"type":"paper","kind":"baptism","about":"lia"}
  Paper needed: baptism record for Davi Souza.
      The certificate dated 2026-12-08 isn't in date at the visit.
      Send from 2027-01-23 to 2027-06-23.
      Once it's sent, enter its obstacle as {"type":"paper","kind":"baptism","about":"davi"}

REQUESTS TO Prelature of the Upper River (3)
Degrees are counted by the Roman method.

Rita Souza and Caio Lima (São Tomé, 2027-03-14)
  1. Paper needed: baptism record for Caio Lima.
      The certificate dated 2026-06-20 isn't in date at the visit.

Lia Lima and Davi Souza (Nazaré, no date)
  2. For judgment, as no permission can clear it: marriage of Davi Souza to Nina Costa, with no recorded end.
  3. Permission needed: unknown ancestry, the mother of Davi Souza.
