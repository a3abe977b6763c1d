# A sample for the demo and the tests. No linguist has checked it, so don't use it for documents.

# Stem changes
change soften: г>з ґ>дз к>ц х>с
change drop-e: ец>ц лец>льц єц>йц
change drop-o: ок>к
change open:   ір>ор ін>он ід>од ів>ов іп>оп

# Classes. The columns are genitive, dative, accusative, instrumental, locative and vocative.
class fixed         -:   -     -         -     -    -         -
class hard-a        -а:  -и    -і+soften -у    -ою  -і+soften -о
class mixed-a       -а:  -і    -і        -у    -ею  -і        -е
class soft-ya       -я:  -і    -і        -ю    -ею  -і        -е
class pet-ya        -я:  -і    -і        -ю    -ею  -і        -ю
class iotated-ya    -я:  -ї    -ї        -ю    -єю  -ї        -є
class adjective-a   -а:  -ої   -ій       -у    -ою  -ій       -а
class adjective-ya  -я:  -ьої  -ій       -ю    -ьою -ій       -я
class adjective-aya -ая: -ої   -ій       -у    -ою  -ій       -ая
class adjective-y   -ий: -ого  -ому      -ого  -им  -ому      -ий
class adjective-i   -ій: -ього -ьому     -ього -ім  -ьому     -ій

# A man's surname usually has the dative in -у and his given name in -ові, so that the two alternate.
class hard          -:   -а -у/-ові  -а -ом  -ові  -е
class velar         -:   -а -у/-ові  -а -ом  -ові  -у
class mixed         -:   -а -у/-еві  -а -ем  -еві  -у
class soft-r        -:   -я -ю/-еві  -я -ем  -еві  -ю
class soft          -ь:  -я -ю/-еві  -я -ем  -еві  -ю
class iotated       -й:  -я -ю/-єві  -я -єм  -єві  -ю
class hard-o        -о:  -а -у/-ові  -а -ом  -ові  -е
class velar-o       -о:  -а -у/-ові  -а -ом  -ові  -у
class soft-o        -ьо: -я -ю/-ьові -я -ьом -ьові -ю
class possessive    -:   -а -у       -а -им  -у    -е
class possessive-iv -:   -а+open -у+open -а+open -им+open -у+open -е+open
class fleeting-e    -ь:  -я+drop-e -ю+drop-e/-еві+drop-e -я+drop-e -ем+drop-e -еві+drop-e -ю+drop-e
class fleeting-o    -:   -а+drop-o -у+drop-o/-ові+drop-o -а+drop-o -ом+drop-o -ові+drop-o -у+drop-o
class patronymic    -:   -а -у/-еві  -а -ем  -у    -у

class given-hard    -:  -а -ові/-у -а -ом -ові -е
class given-velar   -:  -а -ові/-у -а -ом -ові -у
class given-mixed   -:  -а -еві/-у -а -ем -еві -у
class given-soft-r  -:  -я -еві/-ю -я -ем -еві -ю
class given-soft    -ь: -я -еві/-ю -я -ем -еві -ю
class given-iotated -й: -я -єві/-ю -я -єм -єві -ю
class given-hard-o  -о: -а -ові/-у -а -ом -ові -е
class given-velar-o -о: -а -ові/-у -а -ом -ові -у
class given-open    -:  -а+open -ові+open/-у+open -а+open -ом+open -ові+open -е+open

# Names in -а and -я
ending given         masculine,feminine -а: hard-a
ending surname       masculine          -а: hard-a
ending given,surname masculine,feminine -жа -ча -ша -ща: mixed-a
ending given,surname masculine,feminine -я: soft-ya
ending given,surname masculine,feminine -ія -ея -ия -оя -уя -ья -’я -йя: iotated-ya
ending given         masculine,feminine -ая: iotated-ya
ending surname       masculine          -ая: iotated-ya

# Women's given names. Наталя may be Наталю or Натале in the vocative.
ending given feminine -ля -ня -ся -тя: soft-ya
ending given feminine -ля -ня -ся -тя: pet-ya
ending given feminine -і -о -е: fixed
exception given feminine Любов: Любові Любові Любов Любов’ю Любові Любове
exception given feminine Нінель: Нінелі Нінелі Нінель Нінеллю Нінелі Нінеле

# Women's surnames. The ending alone can't tell a noun (Сорока) from an adjective (Висока).
ending surname feminine -: fixed
ending surname feminine -а -ча -ша: adjective-a
ending surname feminine -а: hard-a
ending surname feminine -ня: soft-ya
ending surname feminine -ня: adjective-ya
ending surname feminine -ая: adjective-aya
ending surname feminine -ська -цька -зька -ова -ева -єва -іна -їна: adjective-a
exception surname feminine Сорока Квітка Калина Сова Підкова Діброва: hard-a
exception surname feminine Біла Чорна Руда Висока: adjective-a

# Men's given names
ending given masculine -б -в -д -з -л -м -н -п -р -с -т -ф: given-hard
ending given masculine -г -ґ -к -х: given-velar
ending given masculine -ж -ч -ш -щ: given-mixed
ending given masculine -ь: given-soft
ending given masculine -й: given-iotated
ending given masculine -о: given-hard-o
ending given masculine -ко: given-velar-o
exception given masculine Ігор Лазар: given-soft-r
exception given masculine Федір Сидір Прокіп Антін Яків: given-open
exception given masculine Олег: _ _ _ _ _ Олеже

# Men's surnames. Those with two lines can go either way, as Литвином and Гаврилишиним do.
ending surname masculine -б -в -д -з -л -м -н -п -р -с -т -ф -ар -яр -ин -ін -їн: hard
ending surname masculine -ар -яр: soft-r
ending surname masculine -ов -ев -єв -ів -ин -ін -їн: possessive
ending surname masculine -ів: possessive-iv
ending surname masculine -г -ґ -к -х -ок: velar
ending surname masculine -ок: fleeting-o
ending surname masculine -ж -ч -ш -щ: mixed
ending surname masculine -ь: soft
ending surname masculine -ець -єць: fleeting-e
ending surname masculine -й -ій: iotated
ending surname masculine -ій: adjective-i
ending surname masculine -ий: adjective-y
ending surname masculine -о: hard-o
ending surname masculine -ко -го -хо: velar-o
ending surname masculine -ьо: soft-o
ending surname masculine -е -є -и -і -у -ю -их: fixed
exception surname masculine Швець: Шевця Шевцю/Шевцеві Шевця Шевцем Шевцеві Шевцю
exception surname masculine Кара-Мурза: hard-a
exception surname masculine,feminine Дюма Гюго: fixed

# Patronymics
ending patronymic masculine -ич -іч: patronymic
ending patronymic feminine  -вна -чна: hard-a
