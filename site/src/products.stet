// The row of products, each a button that starts a craze. Their colors are the key to the floor's.
import browser
import icons { Icon }
import ./controls
import ./report { ProductReport }
import ./warehouse/catalog { Product }

table icon_of(product: Product) -> icons.Drawing {
  :coffee     => icons.coffee
  :candy      => icons.candy
  :headphones => icons.headphones
  :shirts     => icons.shirt
  :books      => icons.book_open
  :games      => icons.gamepad_2
  :bulbs      => icons.lightbulb
  :watches    => icons.watch
  :plants     => icons.sprout
  :cameras    => icons.camera
  :glasses    => icons.glasses
  :lamps      => icons.lamp
  :guitars    => icons.guitar
  :hammers    => icons.hammer
  :tents      => icons.tent
  :umbrellas  => icons.umbrella
  :telescopes => icons.telescope
  :drums      => icons.drum
  :magnets    => icons.magnet
  :anchors    => icons.anchor
}

pub view Products(reports: [ProductReport]) {
  <div class="products" role="group" aria-label="Start a craze">
    <span class="muted">"Start a craze"</span>
    for report in reports key report.product { <ProductButton report={report}/> }
  </div>
}

view ProductButton(report: ProductReport) {
  var button: HTMLButtonElement? = none
  var was_tabbed_to = false

  // A tap also gives it the focus, and that shouldn't leave the floor dim.
  fn focus() {
    @was_tabbed_to = @button?.matches(":focus-visible") == true
    if @was_tabbed_to { controls.send(:highlight(report.product)) }
  }

  <button
    class="plain"
    aria-label={report.product.title}
    aria-pressed={report.craze_left > 0.0}
    data-tip="{report.product.title}: {report.percent.to_fixed(0)}% of recently ordered items"
    style.color="rgb({report.red} {report.green} {report.blue})"
    on.click={controls.send(:toggle_craze(report.product))}
    on.pointerenter={if not event.touch { controls.send(:highlight(report.product)) }}
    on.pointerleave={controls.send(:highlight(none))}
    on.mount={@button = element}
    on.focus={focus()}
    on.blur={if @was_tabbed_to { controls.send(:highlight(none)) }}
  >
    <Icon name={icon_of(report.product)}/>
    <span class="craze-left" style.width="{report.craze_left * 100.0}%"></span>
  </button>
}
