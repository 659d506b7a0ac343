# Reviews

## 2027-01-07, at f81a547
One bug was found, in speed, and it takes a contrived setup. No wrong reading, power or map was
found, apart from the known gaps that are listed for the owner below.

### What was tried
- 2,000 flat, raised and turned points under random lights, against a separate sum over patches.
- 400 random solves of two unlocked lights among locked ones, against trying every setting, and again
  with the found powers written in. About 1,000 solves of six lights and eight wants, bred to be
  slow, took 1.3 s at worst. 100 wants took 2 s, and 1,000 took 10 s, each with a map.
- All 57 f-stops as `--target`, typed and written in both spellings, and the powers applied.
- 300 maps at the limits of the plane, lights, ISO and shutter, and the largest map (5 s). On 60 more,
  cells had the same color just when the report gave them the same f-stop.
- Setups that were cut short, doubled or piped in, with repeated or unknown fields, and with control
  characters in names. Odd shutter speeds. `--map` to a link, a device, a folder and the setup itself.

### Bug: `--solve` can take far more than five seconds
**Input.** Save this as slow.py, and run `python3 slow.py 1000 > slow.json`, and then
`tmp/main slow.json --solve`.

```python
import json, sys
n = int(sys.argv[1])
def light(x, candela, locked):
    return {"name": "a", "position": [x, 0, 2], "output": {"candela": candela}, "locked": locked,
            "shape": {"type": "softbox", "width": 0.01, "height": 0.01}}
print(json.dumps({
    "plane": {"left": -1, "right": 1, "bottom": -1, "top": 1},
    "lights": [light(x, 0.018, False) for x in (-0.5, -0.3, -0.1, 0.1, 0.3, 0.5)]
              + [light(0, 89797.694 / n, True)] * n,
    "points": [{"name": "p", "position": [0, 0], "want": w} for w in ["f/8"] * 7 + ["f/64"]]}))
```

**Right answer.** It's solved within five seconds. There are six unlocked lights and eight wants, and
rule 12 in NOTES.md sets no limit on locked lights. README.md gave about one second for 1,000 of them.

**What it did.** `stet build`'s program took 53 s. With 100 locked lights it took 8 s, with 30 it took
4.4 s, and with one it took 2.9 s.

A photographer is very unlikely to meet this. The locked lights put the points within a millionth of
the edge between f/8 and f/8+1/3, and the unlocked ones are very faint. With 89.7 candela for each
of the 1,000, it takes 0.02 s.

### For the owner to decide
README.md or NOTES.md allows each of these, but they could hurt a user.

1. **Should a point that's exactly edge-on to a light count as unlit?** Today rounding decides, and
   `--solve` can spend a light on it. Take one 0.6 m square softbox of guide number 28 at
   `[1.4, 0, 1]`, with a pan of 45. The first point, at `[0.4, 0]`, wants f/8, and the second, at
   `[2, 0]`, wants f/5.6. `--solve` exits with 0 and sets full power, so the first is "49.0 stops
   under" and the second "3.7 stops over". Move the light and the first point 0.1 m right, and it's
   refused, since no light reaches that point. Of 114 such placements, 6 weren't refused.
   Where the face touches the point, the gap is wider: a 1 m square softbox of guide number 28 at
   `[0.4, 0, 0.3]`, with a pan of -45, gives f/45 at `[0.7, 0]`. With both 0.3 m to the left, it gives
   "no light".
2. **Should a flash at a fast shutter speed get a warning?** examples/face.json with
   `--shutter 1/8000` reads f/8 on the lit cheek, with no warning. On most cameras that's far past the
   sync speed, and the picture would be mostly black.
3. **Should `--target` leave a locked light alone, or say that it moved one?** Lock `fill` in
   examples/face.json, and `--target f/11` still raises it from 1/8 to 1/4. That keeps the ratios, and
   README.md ties `locked` to `--solve` alone, but the light may be one that can't be turned.
4. **Should the map say when it leaves out a point's number?** It takes only one ordinary face. Add a
   nose at `[0, 1.6, 2.05]` and a chin at `[0, 1.5, 2]` to examples/face.json, and at the default size
   the map has no 3 and no 5.

## 2027-01-07, second review, at 0c66463
One cosmetic bug was found, and no wrong reading, power or map apart from the known gaps. The bug and
the questions above still stand, since the code hasn't changed.

### What was tried
- 10,000 solves of three to six unlocked lights, half with twin lights for ties, mixing flashes and
  steady lights at several ISOs and shutter speeds. Those with three were checked against every
  setting. The rest had wants made from a known setting, and were checked against that and against
  each setting within a third of the answer.
- 18,000 solves bred to be slow, with ordinary guide numbers and mostly a locked light: 0.4 s at worst.
- 30,000 points at round positions and angles, against the same scene mirrored and moved. 37 differed.
  Two of those had 0.01 lux or more, and both touched a light's face, which is question 1 above.
- 7,000 symmetric setups, for the order of equally lit points, and 378 lights that just touch a
  meter's horizon.
- About 80 odd setups: nulls, wrong types, two outputs, tiny numbers, deep nesting and other encodings.
- Options in any order, repeated or misspelled, and odd file names. `--map` to standard output, past a
  file size limit, from four runs at once, and killed while running. A saved map was always whole.
- Eight maps by eye, including unlit, too dark, too bright, narrow and tiny planes. 30 strobes took
  15 s at the largest size.

### Bug (cosmetic): equally lit points can swap places in the ratios
**Input.** Save this as pair.json, and run `tmp/main pair.json`.

```json
{"plane": {"left": -1, "right": 1, "bottom": 0, "top": 2},
 "lights": [
  {"name": "left", "position": [-0.9, 1.5, 4.7], "aim": {"pan": 70, "tilt": 35},
   "shape": {"type": "strobe", "diameter": 0.005}, "output": {"guide_number": 28}},
  {"name": "right", "position": [0.9, 1.5, 4.7], "aim": {"pan": -70, "tilt": 35},
   "shape": {"type": "strobe", "diameter": 0.005}, "output": {"guide_number": 28}}],
 "points": [{"name": "A", "position": [-0.9, 1.3, 0.2], "facing": {"pan": -90}},
            {"name": "B", "position": [0.9, 1.3, 0.2], "facing": {"pan": 90}}]}
```

**Right answer.** The ratios' row is `A  B  0.0  1.0:1`. The setup is its own mirror image, and NOTES.md
says "Equally lit points keep their order in the ratios."

**What it did.** It printed `B  A  0.0  1.0:1`, so B is called the brighter.

The numbers are right, so it's unlikely to mislead anyone. It showed in 4 of the 7,000 setups, all with
points too dark for an f-stop. In a run of 6,000 that counted by size, only 5 mm strobes did it.

### For the owner to decide
NOTES.md allows both of these, but they could hurt a user.

5. **Should `--map` refuse to replace a file that isn't a PPM?** It guards only the setup that it's
   reading. In a folder with face.json and portrait.json, `--map *.json` reports on portrait.json and
   replaces face.json with the picture, with no warning. So does a slip such as
   `portrait.json --map face.json`. A handwritten setup is lost.
6. **Should a light that only touches a meter's horizon count as not reaching it?** This is question 1
   from the meter's side, so a cure for that should cover both. Take one softbox, 0.6 m wide and 0.9 m
   high, of guide number 28 at `[0.1, 1.6, 3]`, on a plane from -3 to 3 across and 0 to 3 up. The first
   point, at `[1.4, 1.6, 2]` with a pan of 45, wants f/8, and the second, at `[0, 1.6]`, wants f/4.
   `--solve` keeps full power, so the first is "49.3 stops under" and the second "2.3 stops over". Move
   the light and the first point 0.1 m either way, and it's refused, since no light reaches that point.
   Of 126 such placements, 12 weren't refused. With the meter at a right angle, all 252 were.
