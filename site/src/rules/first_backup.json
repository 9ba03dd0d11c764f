{"orders":[{"customer":"Loja","style":"Rib","shade":"navy","pairs":{"small":0,"medium":50,"large":0},"due":20833,"is_closed":false}],"baths":[{"shade":"navy","day":20825},{"shade":"navy","day":20826}],"lots":[{"number":101,"order":0,"knitted":{"small":0,"medium":100,"large":0},"parts":[{"socks":{"small":0,"medium":60,"large":0},"stage":"boarding","since":20822,"bath":0},{"socks":{"small":0,"medium":35,"large":0},"stage":"dyeing","since":20822,"bath":0}],"counts":[{"part":0,"before":{"socks":{"small":0,"medium":100,"large":0},"stage":"knitting","since":20822,"bath":0},"tally":{"good":{"small":0,"medium":98,"large":0},"rejected":{"small":0,"medium":2,"large":0}},"day":20822},{"part":0,"before":{"socks":{"small":0,"medium":98,"large":0},"stage":"toe_closing","since":20822,"bath":0},"tally":{"good":{"small":0,"medium":98,"large":0},"rejected":{"small":0,"medium":0,"large":0}},"day":20822},{"part":0,"before":{"socks":{"small":0,"medium":98,"large":0},"stage":"dyeing","since":20822,"bath":0},"tally":{"good":{"small":0,"medium":60,"large":0},"rejected":{"small":0,"medium":3,"large":0}},"day":20822}]},{"number":102,"order":0,"knitted":{"small":0,"medium":12,"large":0},"parts":[{"socks":{"small":0,"medium":11,"large":0},"stage":"boarding","since":20822,"bath":1}],"counts":[{"part":0,"before":{"socks":{"small":0,"medium":12,"large":0},"stage":"knitting","since":20822,"bath":0},"tally":{"good":{"small":0,"medium":12,"large":0},"rejected":{"small":0,"medium":0,"large":0}},"day":20822},{"part":0,"before":{"socks":{"small":0,"medium":12,"large":0},"stage":"toe_closing","since":20822,"bath":1},"tally":{"good":{"small":0,"medium":12,"large":0},"rejected":{"small":0,"medium":0,"large":0}},"day":20822},{"part":0,"before":{"socks":{"small":0,"medium":12,"large":0},"stage":"dyeing","since":20822,"bath":1},"tally":{"good":{"small":0,"medium":11,"large":0},"rejected":{"small":0,"medium":1,"large":0}},"day":20822}]}],"pace":{"knitting":600,"toe_closing":1200,"boarding":2400,"pairing":2400},"is_sample":false,"next_lot":103}
