# Offers parts in trays of 97, which is one more than layer_packer.asm takes.
tray:   set c0 0
part:   sense belt_empty -> part
        send offer
        receive packed
        add c0 1
        below c0 97 -> part
        send tray_done
        jump tray
