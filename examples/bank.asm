# Three tellers move money among ten accounts, which open with 1,000 each.
#
# A request is a decimal number FTAAAA: move AAAA from account F to account T. The reply is the
# request if it was paid, or its negative if it was refused. A request of 0 asks for an audit, and
# the reply is the sum of all the accounts. Anything else gets -1000000.
.task manager
.task teller
.task teller
.task teller

.const is_free, 0            # the ledger's lock, which the manager holds at boot
.const balances, 10
.const paid_at, 20           # when each account last paid

manager:
    set r1, 10
    set r2, 1000
open_next:
    sub r1, r1, 1
    store r2, r1+balances
    bne r1, r0, open_next
    call r15, unlock
    halt

teller:
    recv r1
    set r2, 1000000
    blt r1, r0, malformed
    bge r1, r2, malformed
    set r2, 600              # Stands for a fraud check, and is long enough to be preempted.
screen:
    sub r2, r2, 1
    bne r2, r0, screen
    call r15, lock
    beq r1, r0, audit

    div r2, r1, 100000       # the payer
    div r3, r1, 10000
    rem r3, r3, 10           # the payee
    rem r4, r1, 10000        # the amount
    load r5, r2+balances
    blt r5, r4, refuse
    sub r5, r5, r4
    store r5, r2+balances
    load r5, r3+balances
    add r5, r5, r4
    store r5, r3+balances
    clock r5
    store r5, r2+paid_at
    jump reply

refuse:
    sub r1, r0, r1
    jump reply

audit:
    set r2, 10
add_next:
    sub r2, r2, 1
    load r3, r2+balances
    add r1, r1, r3
    bne r2, r0, add_next

reply:
    send r1                  # This is inside the lock, so replies are in the ledger's order.
    call r15, unlock
    jump teller

malformed:
    send -1000000
    jump teller

lock:
    set r14, 0
    swap r14, is_free
    bne r14, r0, r15         # Returns if the lock was free.
    yield
    jump lock

unlock:
    set r14, 1
    store r14, is_free
    jump r15
