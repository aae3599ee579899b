# The packer for the timed feeder, which may say that it has no part.
tray:   set c0 0
part:   receive offer, starved -> part
        move grip
        send gripped
        sense cracked -> reject
        move pack
        send packed
        add c0 1
        below c0 2 -> part
        receive tray_done
        sense rack_empty -> stop
        move swap_tray
        send tray_ready
        jump tray

reject: move discard
        send rejected
        jump part

stop:   send out_of_trays
        halt
