; Copies five words and prints the last. Its handler mends the word that slot 0 names.
; With -d a@0 -d b@0 -d c@0 -d d@0 -d e@0, the first four loads fill the slots, and then:
;
;   as usual         the fifth load's record is lost. Slot 0 gets the fault's, which names a
;                    register and not a word, so the handler crashes
;   --keep-newest    the fifth load's record takes slot 0 and the fault's takes slot 1, so the
;                    handler mends e, and the answer is still 50

        handler mend
        load r1, [a]
        load r2, [b]
        load r3, [c]
        load r4, [d]
        load r5, [e]
        out r5
        halt

mend:   place r8, 0
        load r5, [spare]
        store r5, [r8]
        retry

a:      word 10
b:      word 20
c:      word 30
d:      word 40
e:      word 50
spare:  word 50
