# LETTERS=MEANING, with a line for each meaning.
AB=sailor;80
B=bishop
C=about
D=daughter
DR=doctor;80
E=east
ED=editor;70
ET=alien;70
L=left;70
L=learner
N=north
NT=books
P=quiet;70
R=right;70
RE=about;70
S=south
T=time;70
W=west
