# The feeder after a careless edit: it counts rejected parts too.
tray:   set c0 0
part:   call pick
        send offer
        receive gripped
        move release
        receive packed, rejected
        add c0 1
        below c0 2 -> part
        send tray_done
        receive tray_ready -> tray, out_of_trays
        halt

pick:   sense belt_empty -> pick
        move grip
        ret
