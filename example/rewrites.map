c00dbbc9dadfbe1e232e93a729dd4752fade0abf f235f22d8e81d65dbc3baac227b59ace629d0fff
f235f22d8e81d65dbc3baac227b59ace629d0fff 2fc7f1452374b6e341d67717f032abbe0da0f4a6
