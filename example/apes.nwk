[Great apes, checked by hand]
(
  (
    Eoanthropus_dawsoni:4.0, [Piltdown]
    (
      (Homo_sapiens:0.1,Homo_sapiens_idaltu:0.05[Herto skulls]):6.2,
      Simia_troglodytes:6.3
    ):2.2
  )Homininae:7.1,
  Simia_satyrus:1.50e1, [Leiden specimen]
  Pongo_pygmaeus:15.6
)Hominidae;
