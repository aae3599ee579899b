# Takes parts from the feeder, and packs two good ones in each tray.
tray:   set c0 0
part:   receive offer
        move grip
        send gripped
        sense cracked -> reject
        move pack
        send packed
        add c0 1
        below c0 2 -> part
        receive tray_done
        sense rack_empty -> stop
        move swap_tray
        send tray_ready
        jump tray

reject: move discard
        send rejected
        jump part

stop:   send out_of_trays
        halt
