# Ann counts forty boxes while Bob, offline, withdraws five at about the same time.
scanners ann bob
offline bob
count    ann A1 amoxicillin-17 40 09:00..09:05
withdraw bob A1 amoxicillin-17  5 08:50..09:20

# Eight boxes are gone, and Bob's withdrawal can explain five at most.
count    ann B2 morphine-03 20 09:10
withdraw bob B2 morphine-03  5 10:50..11:10
count    ann B2 morphine-03 12 11:00
