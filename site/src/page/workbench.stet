// Carving with buttons and sliders, for exact experiments and for the keyboard.
import icons { Icon }
import widgets/floating
import widgets/menus
import ../life/chisel
import ../rules/hollow { Hollow, Site, ideal_liters, least_liters, most_liters }
import ./hand
import ./session

// This is when style.css puts the placards below the picture.
var is_small_screen = false

task watch_screen {
  loop {
    @is_small_screen = Window.matches_media("(max-width: 760px), (max-height: 440px)")
    await Window.wait_for(["resize"])
  }
}

// The toolbar is below the buttons, so a panel goes no lower than its own. The hollow is just above
// them except on a small screen, where there may be no room at either side.
live placement = floating.Placement {
  side: if @is_small_screen { :top } else { :left },
  align: :end,
}

pub view Workbench(site: Site) {
  if session.current.setup.hollows.get(site) is some(shape) {
    <menus.Popover
      id="reshape-{site.name}"
      class="reshape"
      placement={@placement}
      popup_label="The {site.name}'s hollow"
      disabled={not session.current.can_carve(site)}
    >
      view label() {
        <Icon name={icons.sliders_horizontal}/>"{shape.liters} L, {shape.exposure}% open"
      }
      <Sliders site={site} shape={shape}/>
    </menus.Popover>
  } else {
    <button aria-label="Carve the {site.name}" on.click={session.carve(site, chisel.first_cut)}>
      <Icon name={icons.axe}/>"Carve"
    </button>
  }
}

view Sliders(site: Site, shape: Hollow) {
  task close_when_chosen {
    run while not session.current.can_carve(site)

    menus.close_popover()
  }

  // Its button's scroll margin leaves room for it above.
  <div
    class="sliders"
    on.mount={if @is_small_screen { Window.scroll_into_view("reshape-{site.name}") }}
  >
    <label>
      "Size"
      <input
        type="range"
        min={least_liters}
        max={most_liters}
        value={shape.liters}
        on.pointerdown={hand.grab(event, :hollow(site))}
        on.input={session.carve(site, Hollow { ..shape, liters: value })}
      />
    </label>
    <label>
      "Exposure"
      <input
        type="range"
        min="0"
        max="100"
        value={shape.exposure}
        on.pointerdown={hand.grab(event, :hollow(site))}
        on.input={session.carve(site, Hollow { ..shape, exposure: value })}
      />
    </label>
    <p>
      <strong class="rating">"Worth {shape.quality()} out of 100."</strong>
      " Bees like about {ideal_liters} liters, out of the wind."
    </p>
    <button class="danger" on.click={session.fill_in(site)}>"Fill it in"</button>
  </div>
}
