; Loads five words and then uses one. Its handler prints the severity in each slot, and the flag.
;
;   -d a@0                                 there's room: it prints 1 2 0 0, and 0
;   -d a@0 -d b@0 -d c@0 -d d@0 -d e@0     the fifth load's record is lost, and the fault's
;                                          replaces a milder one: it prints 2 1 1 1, and 1

        handler dump
        load r1, [a]
        load r2, [b]
        load r3, [c]
        load r4, [d]
        load r5, [e]
        out r1
        halt

dump:   set r8, 0
next:   severity r9, r8
        out r9
        add r8, 1
        move r9, r8
        less r9, 4
        jnz r9, next
        lost r9
        out r9
        skip

a:      word 100
b:      word 200
c:      word 300
d:      word 400
e:      word 500
