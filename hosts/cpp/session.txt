wall
  Mur : Épaisseur <20 cm>
enter
  Mur : Point de départ
type 3,5
  Mur : Point de départ [3,5]
enter
  Refusé : il faut d'abord un point
  Mur : Point de départ [3,5]
type 0;0
  Mur : Point de départ [0;0] (0 m ; 0 m)
enter
  Mur : Point suivant
type @4,19;0
  Mur : Point suivant [@4,19;0] (4,19 m ; 0 m)
enter
  Mur : Point suivant
type 3<90
  Mur : Point suivant [3<90] (4,19 m ; 3 m)
enter
  Mur : Point suivant
enter
  + Mur de 0,2 m : (0 m ; 0 m) à (4,19 m ; 0 m)
  + Mur de 0,2 m : (4,19 m ; 0 m) à (4,19 m ; 3 m)
  Murs : 2
wall
  Mur : Épaisseur <20 cm>
type 7,2cm
  Mur : Épaisseur <20 cm> [7,2cm]
enter
  Mur : Point de départ
move 0.05 -0.04
  Mur : Point de départ (0 m ; 0 m) accroché
click
  Mur : Point suivant
move 0 2.2
  Mur : Point suivant (0 m ; 2,2 m)
type 4,2
  Mur : Point suivant [4,2] (0 m ; 4,2 m)
measure
  Mur > Mesure : Premier point (0 m ; 2,2 m)
move 0.05 0.05
  Mur > Mesure : Premier point (0 m ; 0 m) accroché
click
  Mur > Mesure : Second point
move 4.1 3.05
  Mur > Mesure : Second point (4,19 m ; 3 m) accroché
click
  Distance : 5,153261 m à 35,602302°
  Mur : Point suivant [4,2] (3,414925 m ; 2,445054 m)
move 4.1 0.05
  Mur : Point suivant [4,2] (4,2 m ; 0 m)
click
  Mur : Point suivant (4,19 m ; 0 m) accroché
enter
  + Mur de 0,072 m : (0 m ; 0 m) à (4,2 m ; 0 m)
  Murs : 3
undo
  Murs : 2
wall
  Mur : Épaisseur <20 cm>
enter
  Mur : Point de départ (4,19 m ; 0 m) accroché
move 2.1 0.1
  Mur : Point de départ (2,095 m ; 0 m) accroché
click
  Mur : Point suivant
type 2<90
  Mur : Point suivant [2<90] (2,095 m ; 2 m)
enter
  Mur : Point suivant (2,095 m ; 0 m) accroché
escape
  Murs : 2
wall
  Mur : Épaisseur <20 cm>
enter
  Mur : Point de départ (2,095 m ; 0 m) accroché
click
  Mur : Point suivant
move 2.1 2.05
  Mur : Point suivant (2,1 m ; 2,05 m)
type 2<90
  Mur : Point suivant [2<90] (2,095 m ; 2 m)
enter
  Mur : Point suivant
enter
  + Mur de 0,2 m : (2,095 m ; 0 m) à (2,095 m ; 2 m)
  Murs : 3
measure
  Mesure : Premier point (2,095 m ; 2 m) accroché
undo
  Mesure : Premier point (2,1 m ; 2,05 m)
