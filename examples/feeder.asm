# Hands parts to the packer, two good ones for each tray.
tray:   set c0 0
part:   call pick
        send offer
        receive gripped
        move release
        receive packed, rejected -> part
        add c0 1
        below c0 2 -> part
        send tray_done
        receive tray_ready -> tray, out_of_trays
        halt

pick:   sense belt_empty -> pick
        move grip
        ret
