change soften: г>з к>ц х>с
class a -а: -и -і+soften -у -ою -і+soften -о
class adjective -а: -ої -ій -у -ою -ій -а
ending given,surname feminine -а: a
ending surname feminine -а: adjective
class b -: -а -ові/-у -а -ом -ові/-у/-і+soften -у
ending surname,given,patronymic masculine -г: b
