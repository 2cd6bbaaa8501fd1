import ./samples { cards, costume_of, wardrobe_of }

test "the plan has each costume, who wears what in each scene, and the quick changes" {
  reds = "red Tudor hat, red Deco coat, red Greek shoes"
  greeks = "gold Greek hat, blue Greek coat, gold Greek shoes"
  var wardrobe = wardrobe_of(
    cards("{reds}, {greeks}, blue Deco hat, green Deco coat, blue Deco shoes, gold Rococo hat")
  )
  wardrobe.rearrange([
    costume_of(reds),
    costume_of(greeks),
    costume_of(greeks),
    costume_of("blue Deco hat, green Deco coat"),
    costume_of("red Deco coat, red Greek shoes"),
    costume_of("blue Deco hat, blue Deco shoes"),
  ])

  expect wardrobe_plan(wardrobe, "Larks") == """
    WARDROBE PLAN: The Borrowed Crown
    The Larks dress 6 roles with 9 garments.

    Role      Hat            Coat           Shoes          Match
    Queen     red Tudor      red Deco       red Greek      red
    Usurper   gold Greek     blue Greek     gold Greek     Greek
    Ghost     gold Greek     blue Greek     gold Greek     Greek
    Herald    blue Deco      green Deco     -              Deco
    Page      -              red Deco       red Greek      red
    Fool      blue Deco      -              blue Deco      blue

    Garment             Scene 1   Scene 2   Scene 3   Scene 4   Scene 5
    red Tudor hat       Queen     -         -         Queen     -
    gold Greek hat      Usurper   Usurper   Ghost     Ghost     Usurper
    blue Deco hat       -         Fool      Herald    Fool      Herald
    red Deco coat       Queen     Page      Page      Queen     Page
    green Deco coat     -         -         Herald    -         Herald
    blue Greek coat     Usurper   Usurper   Ghost     Ghost     Usurper
    red Greek shoes     Queen     Page      Page      Queen     Page
    gold Greek shoes    Usurper   Usurper   Ghost     Ghost     Usurper
    blue Deco shoes     -         Fool      -         Fool      -

    Quick changes
    After scene 1  Queen to Page: coat, shoes
    After scene 2  Usurper to Ghost: hat, coat, shoes
                   Fool to Herald: hat
    After scene 3  Herald to Fool: hat
                   Page to Queen: coat, shoes
    After scene 4  Queen to Page: coat, shoes
                   Ghost to Usurper: hat, coat, shoes
                   Fool to Herald: hat
    """
}
