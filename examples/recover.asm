; Prints a rate, doubled. If the rate is damaged, the handler mends it from a spare and retries.
;
;   -d rate@0              handled: the answer is still 42
;   -d rate@0 -d spare@0   fatal: the handler depends on poison too

        handler mend
        load r1, [rate]
        mul r1, 2
        out r1
        halt

; Slot 0 has the deferred record of the load, which says what word the poison came from.
mend:   place r8, 0
        load r1, [spare]
        add r1, 0               ; depend on the spare here, so as never to mend with poison
        store r1, [r8]
        clear 0
        clear 1
        retry

rate:   word 21
spare:  word 21
