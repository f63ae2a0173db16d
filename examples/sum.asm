; Adds up three prices. The same damage kills it or passes unnoticed, depending on where and when.
;
;   -d total@0     overwritten: the program stores the total before it reads it
;   -d total@23    fatal: it lands between that store and the load
;   -d prices@0    fatal: the price is added
;   -d prices@10   latent: the price has been added already
;   -d note@0      carried: the note is copied, but nothing depends on it
;   -d again@5     fatal: the damaged word is an instruction

        load r4, [note]
        store r4, [backup]
        set r1, 0               ; the sum
        set r2, 0               ; the index
again:  load r3, [prices+r2]
        add r1, r3
        add r2, 1
        move r3, r2
        less r3, 3
        jnz r3, again
        store r1, [total]
        load r5, [total]
        out r5
        halt

prices: word 10, 12, 20
total:  word 0
note:   word 7
backup: word 0
