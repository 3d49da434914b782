# A few words to try. A real list has hundreds of thousands.
a;90
ado;40
age;70
an;90
and;90
ant;70
are;90
art;70
as;90
at;90
ban;70
band;70
bar;70
be;90
board;70
broad;70
cape;70
car;90
carp;40
carpet;70
cat;90
cup;70
dent;40
desserts;70
don;70
drawer;70
ear;70
end;90
era;70
err;40
go;90
her;90
here;90
I;90
id;40
in;90
is;90
it;90
lam;40
lame;70
lane;40
late;70
lee;40
man;90
me;90
men;90
net;70
no;90
not;90
now;90
nowhere;70
on;90
one;90
or;90
pan;70
pant;40
part;70
pat;40
patient;70
pen;70
pet;70
pin;70
plan;70
plane;70
planet;70
pot;70
present;70
preside;40
president;70
rat;70
red;90
rep;40
resident;40
rest;90
reward;70
road;90
run;90
set;90
side;70
sign;70
spot;70
star;70
stop;70
stress;70
stressed;70
tap;70
tar;40
tea;70
ted;40
ten;90
the;90
tie;70
to;90
top;90
up;90
us;90
war;70
ward;70
wed;40
where;90
