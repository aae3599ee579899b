# The feeder with a timeout: it tells the packer whenever the belt has been empty for 100 readings.
tray:   set c0 0
part:   call pick
        send offer
        receive gripped
        move release
        receive packed, rejected -> part
        add c0 1
        below c0 2 -> part
        send tray_done
        receive tray_ready -> tray, out_of_trays
        halt

pick:   set c1 0
poll:   sense belt_empty -> empty
        move grip
        ret

empty:  add c1 1
        below c1 100 -> poll
        send starved
        jump pick
