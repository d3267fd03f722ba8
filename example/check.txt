READY (1)

Ana Souza and João Lima (Boa Vista, 2027-03-10)
  Cleared by permission 14/2026: related by blood in degree 4 of the collateral line.
      Ana Souza -> Maria Lima -> José Lima and Rosa Lima <- Pedro Lima <- João Lima
  In hand: baptism record for Ana Souza.
  Accepted in place of the baptism record for João Lima: 2 witnesses.
  Unknown in the ancestry of Ana Souza: both parents of José Lima; both parents of Rosa Lima; both parents of Bento Souza; both parents of Clara Souza.
  Unknown in the ancestry of João Lima: both parents of José Lima; both parents of Rosa Lima; both parents of Hugo Pinto; both parents of Dora Pinto.

NEEDING PAPERS (1)

Rita Souza and Caio Lima (São Tomé, 2027-03-14)
  Paper needed: baptism record for Caio Lima.
      The certificate dated 2026-06-20 isn't in date at the visit.
      If the record is lost, enter that, since the rules then take a substitute.
  Paper needed: death record for Tito Alves.
      The record is lost.
      The rules would take 2 witnesses. Still needed: 1 witness.
  In hand: baptism record for Rita Souza.
  No tie is recorded, but unknown ancestry may hide one.
  Unknown in the ancestry of Rita Souza: both parents of José Lima; both parents of Rosa Lima; both parents of Bento Souza; both parents of Clara Souza.
  Unknown in the ancestry of Caio Lima: both parents of Hugo Pinto; both parents of Dora Pinto; both parents of Ivo Lima; both parents of Eva Lima.
  Unknown in the ancestry of Tito Alves: both parents of Tito Alves.

NEEDING REFERRAL (1)

Lia Lima and Davi Souza (Nazaré, 2027-03-19)
  For judgment, as no permission can clear it: marriage of Davi Souza to Nina Costa, with no recorded end.
  Permission needed: unknown ancestry, the mother of Davi Souza.
      Once it's granted, enter its obstacle as {"type":"unknown_parents","person":"davi","unknown":"mother"}
  In hand: baptism record for Lia Lima.
  In hand: baptism record for Davi Souza.
  No tie is recorded, but unknown ancestry may hide one.
  Unknown in the ancestry of Lia Lima: both parents of José Lima; both parents of Rosa Lima; both parents of Hugo Pinto; both parents of Dora Pinto.
  Unknown in the ancestry of Davi Souza: the mother of Davi Souza; both parents of Bento Souza; both parents of Clara Souza.
  Unknown in the ancestry of Nina Costa: both parents of Nina Costa.

REQUESTS TO Prelature of the Upper River (4)
Degrees are counted by the Roman method.

Rita Souza and Caio Lima (São Tomé, 2027-03-14)
  1. Paper needed: baptism record for Caio Lima.
      The certificate dated 2026-06-20 isn't in date at the visit.
  2. Paper needed: death record for Tito Alves.
      The record is lost.
      The rules would take 2 witnesses. Still needed: 1 witness.

Lia Lima and Davi Souza (Nazaré, 2027-03-19)
  3. For judgment, as no permission can clear it: marriage of Davi Souza to Nina Costa, with no recorded end.
  4. Permission needed: unknown ancestry, the mother of Davi Souza.
