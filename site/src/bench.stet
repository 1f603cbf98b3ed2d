// The words, fields and buttons beside the workshop's foam.
import icons { Icon }
import widgets/tabs
import ./draft { Draft }
import ./goal { Goal }
import ./judge
import ./limits
import ./words
import ./workshop { Tool }

pub view Heading(draft: Draft, on.browse) {
  <section class="heading" aria-label="Workshop">
    <button class="browse" aria-haspopup="dialog" on.click={on.browse()}>
      <Icon name={icons.layout_grid}/>"All puzzles"
    </button>
    <h2>"Workshop"</h2>
    <label>
      "Title"
      <input
        autocomplete="off"
        value={draft.title}
        on.change={workshop.apply(:set_title(value.trim()))}
      />
    </label>
  </section>
}

pub view Bench(draft: Draft) {
  <section class="bench" aria-label="Edit">
    <Report goal={draft.goal()}/>
    <tabs.Tabs
      id="tools"
      aria-label="Tools"
      items={Tool.all}
      selected={workshop.tool}
      on.select={workshop.pick_up(value)}
    >
      view label(tool) { {tool.label} }
    </tabs.Tabs>
    <tabs.Panel id="tools" class="tool">
      match workshop.tool {
        :air => <AirFields draft={draft}/>
        :split => <p class="tip">{split_tip()}</p>
        :remove => <p class="tip">
          "Choose a film to remove. Its bubbles join under the earlier letter."
        </p>
        :goal => <GoalFields wish={draft.wish}/>
      }
    </tabs.Panel>
    <div class="buttons">
      <button disabled={not workshop.can_undo} on.click={workshop.take_back()}>
        <Icon name={icons.undo_2}/>"Undo"
      </button>
      <Button is_enabled={workshop.can_share} on.activate={workshop.share(:link)}>
        <Icon name={icons.link}/>"Copy link"
      </Button>
      <Button class="primary" is_enabled={workshop.can_share} on.activate={workshop.share(:play)}>
        <Icon name={icons.play}/>"Play"
      </Button>
    </div>
  </section>
}

// Pressing a button ends any typing, so that edit is made or refused before the click arrives. If
// it's refused, the click does nothing, and leaves the reason to be read. If it's made, it can't
// disable the button until the click has landed.
view Button(is_enabled: Bool = true, children: view(), on.activate, ...button) {
  var refusals_at_press = 0
  var was_enabled_at_press = false

  // A press that's dragged off the button ends in a click on something else.
  action hold() {
    restart if running

    @refusals_at_press = workshop.refusals
    @was_enabled_at_press = is_enabled
    await Window.wait_for(["click", "auxclick", "contextmenu", "pointercancel"])
  }

  <button
    ...
    disabled={not (is_enabled or (hold.running and @was_enabled_at_press))}
    on.pointerdown={hold()}
    on.click={if not (hold.running and workshop.refusals > @refusals_at_press) { on.activate() }}
  >
    children()
  </button>
}

fn split_tip() -> Text {
  first = workshop.first_side
    else return "Choose two sides of a bubble, films or wire. The part that lies clockwise from the first "
      + "to the second becomes a new bubble."

  "The split begins at {words.about_wall(first)}. Now choose the side where it ends."
}

view Report(goal: Goal) {
  <div class="report" role="status">
    <p class="verdict" class.shareable={workshop.can_share}>{words.about_verdict(judge.verdict)}</p>
    match workshop.notice {
      some(:refused(reason)) => <p class="notice refusal">{words.about_refusal(reason)}</p>
      some(:copied) => <p class="notice">"The link is copied."</p>
      some(:not_copied) => <p class="notice refusal">
        "This browser wouldn't copy it. Play, and copy the address."
      </p>
      some(:no_par(:link)) => <p class="notice refusal">
        "Nothing was copied, since the puzzle has no par."
      </p>
      some(:no_par(:play)) => <p class="notice refusal">
        "The puzzle can't be played, since it has no par."
      </p>
      none => <p class="notice">{words.about_goal(goal)}</p>
    }
  </div>
}

view AirFields(draft: Draft) {
  fn set_air(typed: Str) {
    puffs = typed.trim().to_int() else return workshop.refuse(:not_a_number)
    workshop.apply(:set_air(workshop.bubble, puffs))
  }

  <p class="tip">"Choose a bubble, and set its air."</p>
  <div class="fields">
    <label>
      "Bubble"
      <select value={workshop.bubble} on.change={workshop.choose_bubble(value)}>
        for name in draft.foam.bubbles() { <option value="{name}">"{name}"</option> }
      </select>
    </label>
    <Button class="icon" aria-label="Less air" on.activate={workshop.add_air(-1)}>
      <Icon name={icons.minus}/>
    </Button>
    <input
      id="puffs"
      aria-label="Puffs"
      inputmode="numeric"
      autocomplete="off"
      value="{draft.foam.air_in(workshop.bubble)}"
      on.change={set_air(value)}
    />
    <Button class="icon" aria-label="More air" on.activate={workshop.add_air(1)}>
      <Icon name={icons.plus}/>
    </Button>
  </div>
}

view GoalFields(wish: Goal) {
  // A new floating bubble begins with four sides.
  fn set_count(count: Int) {
    floating = List.filled_by(count, i => wish.floating.get(i) else 4)
    workshop.apply(:set_goal(Goal { ..wish, floating }))
  }

  fn set_sides(at: Int, sides: Int) {
    var changed = wish
    changed.floating[at] = sides
    workshop.apply(:set_goal(changed))
  }

  fn set_air(typed: Str) {
    air = typed.trim().to_int()
    if air is none and not typed.is_blank() { return workshop.refuse(:bad_goal_air) }
    workshop.apply(:set_goal(Goal { ..wish, air }))
  }

  <div class="fields">
    <label>
      "Floating"
      <select
        aria-label="Floating bubbles"
        value={Int(wish.floating.size)}
        on.change={set_count(value)}
      >
        for count in 1..=limits.most_floating { <option value={count}>{count}</option> }
      </select>
    </label>
    <span aria-hidden="true">"Sides"</span>
    for i, sides in wish.floating key i {
      <select
        aria-label="Sides of floating bubble {i + 1}"
        value={sides}
        on.change={set_sides(i, value)}
      >
        for count in 2..=limits.most_goal_sides { <option value={count}>{count}</option> }
      </select>
    }
  </div>
  <div class="fields">
    <label>
      "Total air"
      <input
        inputmode="numeric"
        autocomplete="off"
        placeholder="any"
        value={if wish.air is some(air) { "{air}" } else { "" }}
        on.change={set_air(value)}
      />
    </label>
    <label>
      "On the wire"
      <select
        value={wish.on_wire}
        on.change={workshop.apply(:set_goal(Goal { ..wish, on_wire: value }))}
      >
        <option value="">"any"</option>
        for count in 2..=limits.most_on_wire { <option value={count}>{count}</option> }
      </select>
    </label>
  </div>
}
