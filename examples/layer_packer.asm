# Packs trays of 96 parts, and waits for a divider after the first layer of 48.
tray:   set c0 0
part:   receive offer
        send packed
        add c0 1
        below c0 48 -> part
        below c0 49 -> layer
        below c0 96 -> part
        receive tray_done
        jump tray
layer:  sense divider -> part
        jump layer
