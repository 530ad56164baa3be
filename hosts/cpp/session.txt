wall
  Mur : Épaisseur <20 cm>
enter
  Mur : Point de départ
type 3,5
  Mur : Point de départ [3,5]
enter
  Refusé : il faut d'abord un point
  Mur : Point de départ [3,5]
type 0;0
  Mur : Point de départ [0;0] (0 m ; 0 m)
enter
  Mur : Point suivant
type @4,19;0
  Mur : Point suivant [@4,19;0] (4,19 m ; 0 m)
enter
  Mur : Point suivant
type 3<90
  Mur : Point suivant [3<90] (4,19 m ; 3 m)
enter
  Mur : Point suivant
enter
  + Mur de 0,2 m : (0 m ; 0 m) à (4,19 m ; 0 m)
  + Mur de 0,2 m : (4,19 m ; 0 m) à (4,19 m ; 3 m)
  Murs : 2
wall
  Mur : Épaisseur <20 cm>
type 7,2cm
  Mur : Épaisseur <20 cm> [7,2cm]
enter
  Mur : Point de départ
move 0.05 -0.04
  Mur : Point de départ (0 m ; 0 m) accroché
click
  Mur : Point suivant
move 0 2.2
  Mur : Point suivant (0 m ; 2,2 m)
type 4,2
  Mur : Point suivant [4,2] (0 m ; 4,2 m)
measure
  Mur > Mesure : Premier point (0 m ; 2,2 m)
move 0.05 0.05
  Mur > Mesure : Premier point (0 m ; 0 m) accroché
click
  Mur > Mesure : Second point
move 4.1 3.05
  Mur > Mesure : Second point (4,19 m ; 3 m) accroché
click
  Distance : 5,153261 m à 35,602302°
  Mur : Point suivant [4,2] (3,414925 m ; 2,445054 m)
move 4.1 0.05
  Mur : Point suivant [4,2] (4,2 m ; 0 m)
click
  Mur : Point suivant (4,19 m ; 0 m) accroché
enter
  + Mur de 0,072 m : (0 m ; 0 m) à (4,2 m ; 0 m)
  Murs : 3
undo
  Murs : 2
wall
  Mur : Épaisseur <20 cm>
enter
  Mur : Point de départ (4,19 m ; 0 m) accroché
move 2.1 0.1
  Mur : Point de départ (2,095 m ; 0 m) accroché
click
  Mur : Point suivant
type 2<90
  Mur : Point suivant [2<90] (2,095 m ; 2 m)
enter
  Mur : Point suivant (2,095 m ; 0 m) accroché
escape
  Murs : 2
wall
  Mur : Épaisseur <20 cm>
enter
  Mur : Point de départ (2,095 m ; 0 m) accroché
click
  Mur : Point suivant
move 2.1 2.05
  Mur : Point suivant (2,1 m ; 2,05 m)
type 2<90
  Mur : Point suivant [2<90] (2,095 m ; 2 m)
enter
  Mur : Point suivant
enter
  + Mur de 0,2 m : (2,095 m ; 0 m) à (2,095 m ; 2 m)
  Murs : 3
measure
  Mesure : Premier point (2,095 m ; 2 m) accroché
undo
  Mesure : Premier point (2,1 m ; 2,05 m)
escape
  Murs : 2
from
  Refusé : aucune commande en cours
  Murs : 2
wall
  Mur : Épaisseur <20 cm>
from
  Refusé : il faut d'abord un point
  Mur : Épaisseur <20 cm>
square
  Refusé : cet outil ne répond pas à la question
  Mur : Épaisseur <20 cm>
length
  Mur > Longueur : Premier point (2,1 m ; 2,05 m)
type 0;0
  Mur > Longueur : Premier point [0;0] (0 m ; 0 m)
enter
  Mur > Longueur : Second point
type 3;4
  Mur > Longueur : Second point [3;4]
enter
  Refusé : longueur hors limites
  Mur > Longueur : Second point [3;4]
type 0,15;0,2
  Mur > Longueur : Second point [0,15;0,2] (0,15 m ; 0,2 m) → 0,25 m
enter
  Mur : Point de départ (2,1 m ; 2,05 m)
type 2;1
  Mur : Point de départ [2;1] (2 m ; 1 m)
enter
  Mur : Point suivant (2,1 m ; 2,05 m)
type 6;4
  Mur : Point suivant [6;4] (6 m ; 4 m)
enter
  Mur : Point suivant (2,1 m ; 2,05 m)
enter
  + Mur de 0,25 m : (2 m ; 1 m) à (6 m ; 4 m)
  Murs : 3
wall
  Mur : Épaisseur <20 cm>
enter
  Mur : Point de départ (2,1 m ; 2,05 m)
from
  Mur > Depuis : Premier point (2,1 m ; 2,05 m)
move 2.02 1.01
  Mur > Depuis : Premier point (2 m ; 1 m) accroché
click
  Mur > Depuis : Second point
move 6 4
  Mur > Depuis : Second point (6 m ; 4 m) accroché → (6 m ; 4 m)
type 0,9
  Mur > Depuis : Second point [0,9] (2,72 m ; 1,54 m) → (2,72 m ; 1,54 m)
enter
  Mur : Point suivant (6 m ; 4 m) accroché
type 2,5
  Mur : Point suivant [2,5] (4,72 m ; 3,04 m)
square
  Mur > Équerre : Premier point (6 m ; 4 m) accroché
move 2.02 1.01
  Mur > Équerre : Premier point (2 m ; 1 m) accroché
click
  Mur > Équerre : Second point
move 6 4
  Mur > Équerre : Second point (6 m ; 4 m) accroché → 126,869898°
click
  Mur : Point suivant [2,5] (1,22 m ; 3,54 m)
enter
  Mur : Point suivant (6 m ; 4 m) accroché
middle
  Mur > Milieu : Premier point (6 m ; 4 m) accroché
click
  Mur > Milieu : Second point
type 2;8
  Mur > Milieu : Second point [2;8] (2 m ; 8 m) → (4 m ; 6 m)
enter
  Mur : Point suivant (6 m ; 4 m) accroché
enter
  + Mur de 0,2 m : (2,72 m ; 1,54 m) à (1,22 m ; 3,54 m)
  + Mur de 0,2 m : (1,22 m ; 3,54 m) à (4 m ; 6 m)
  Murs : 5
undo
  Murs : 3
wall
  Mur : Épaisseur <20 cm>
type 45 cm / 3
  Mur : Épaisseur <20 cm> [45 cm / 3]
enter
  Mur : Point de départ (6 m ; 4 m) accroché
type 0;-9/2
  Mur : Point de départ [0;-9/2] (0 m ; -4,5 m)
enter
  Mur : Point suivant (6 m ; 4 m) accroché
type 10/3<0
  Mur : Point suivant [10/3<0]
enter
  Refusé : trop de décimales
  Mur : Point suivant [10/3<0]
type 7,35/2<180°/2
  Mur : Point suivant [7,35/2<180°/2] (0 m ; -0,825 m)
click
  Mur : Point suivant (6 m ; 4 m) accroché
enter
  + Mur de 0,15 m : (0 m ; -4,5 m) à (0 m ; -0,825 m)
  Murs : 4
