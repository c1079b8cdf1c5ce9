// The size chart, and the page's own figures that a cut gives each size. All are in millimeters.
import json { Json }
import ./gauge { Length }
import ./ribs { Rib, Ribs }

// The wearer's measurements. `arm` runs from the underarm to the wrist.
pub table BodySize | label: Str | chest: Int | length: Int | shoulders: Int | armhole: Int
    | neck: Int | upper_arm: Int | wrist: Int | arm: Int {
  xs   | "XS"  | 800  | 580 | 350 | 180 | 160 | 270 | 160 | 430
  s    | "S"   | 880  | 600 | 370 | 190 | 165 | 290 | 170 | 440
  m    | "M"   | 960  | 620 | 390 | 205 | 170 | 315 | 180 | 450
  l    | "L"   | 1040 | 640 | 410 | 220 | 175 | 340 | 190 | 460
  xl   | "XL"  | 1140 | 660 | 435 | 235 | 180 | 375 | 200 | 465
  xxl  | "2XL" | 1240 | 680 | 460 | 250 | 190 | 410 | 210 | 470
  xxxl | "3XL" | 1340 | 700 | 480 | 265 | 195 | 445 | 220 | 475
}

// `ease` is the room added round the chest.
pub table Fit | label: Str  | ease: Int {
  close       | "Close"     | 20
  classic     | "Classic"   | 80
  relaxed     | "Relaxed"   | 160
  oversized   | "Oversized" | 280
}

// `widening` is added to the size's neck, and `band` is the depth of the ribbing round it.
pub table Neckline | label: Str | widening: Int | band: Int {
  crew             | "Crew"     | 0             | 25
  scoop            | "Scoop"    | 40            | 20
  v_neck           | "V-neck"   | 0             | 25
  turtle           | "Turtle"   | 0             | 90
}

// `rise` is the height from the top of the armhole to the side of the neck. On a raglan, the top
// of the sleeve fills it, and otherwise the slope of the shoulder does.
pub table SleeveStyle | label: Str | rise: Int | deepening: Int {
  set_in              | "Set-in"   | 30        | 0
  raglan              | "Raglan"   | 25        | 15
  drop                | "Drop"     | 45        | -20
}

// `percent` is how much of the arm is covered, and `rib` is the page's own depth for the cuff.
pub table SleeveLength | label: Str | percent: Int | rib: Int {
  short                | "Short"    | 20           | 25
  three_quarter        | "¾"        | 68           | 45
  long                 | "Long"     | 100          | 60
}

pub table BodyLength | label: Str | change: Int {
  cropped            | "Cropped"  | -120
  hip                | "Hip"      | 0
  tunic              | "Tunic"    | 100
}

pub data Cut {
  fit: Fit = :classic,
  neckline: Neckline = :crew,
  sleeve: SleeveStyle = :raglan,
  sleeve_length: SleeveLength = :long,
  body_length: BodyLength = :hip,
  ribs: Ribs = Ribs {},
}

pub Cut is Json

const own_hem = 60

// The depth that was chosen if there is one, and otherwise the page's own.
pub fn Cut.rib_depth(self, rib: Rib) -> Length {
  claim never panics
  claim 10 <= result <= 150
  claim if @ribs.get(rib) is some(chosen) { result == chosen.units }

  @ribs.get(rib)?.units else @own_rib_depth(rib)
}

pub fn Cut.own_rib_depth(self, rib: Rib) -> Length {
  match rib {
    :hem => own_hem
    :cuff => @sleeve_length.rib
  }
}

// `least` and `most` are the limits on a buyer's figure.
pub table Measure | label: Str      | least: Int | most: Int {
  chest           | "Chest"         | 500        | 2000
  length          | "Body length"   | 300        | 1100
  shoulders       | "Shoulders"     | 200        | 700
  armhole         | "Armhole depth" | 120        | 350
  neck_width      | "Neck width"    | 100        | 300
  neck_depth      | "Neck depth"    | 50         | 350
  upper_arm       | "Upper arm"     | 220        | 700
  cuff            | "Cuff"          | 100        | 700
  sleeve          | "Sleeve seam"   | 50         | 700
}

// Only a set-in sleeve leaves the shoulders a width of their own.
pub fn Cut.measures(self) -> List<Measure> {
  claim every measure in Measure.all {
    result.has(measure) == (measure != :shoulders or @sleeve == :set_in)
  }

  Measure.all.filter(measure => measure != :shoulders or @sleeve == :set_in)
}

// This knows nothing of the buyer's spec. What's knitted to is `Design.intended`.
pub fn Cut.own_figure(self, size: BodySize, measure: Measure) -> Length {
  claim never panics

  match measure {
    :chest => size.chest + @fit.ease
    :length => size.length + @body_length.change
    :shoulders => size.shoulders + @fit.ease / 8
    :armhole => @armhole(size)
    :neck_width => size.neck + @neckline.widening
    :neck_depth => @neck_depth(size)
    :upper_arm => @upper_arm(size)
    :cuff => @cuff(size)
    :sleeve => @sleeve_seam(size)
  }
}

fn Cut.armhole(self, size: BodySize) -> Int { size.armhole + @sleeve.deepening + @fit.ease / 8 }

fn Cut.neck_depth(self, size: BodySize) -> Int {
  match @neckline {
    :crew => size.neck / 2
    :turtle => size.neck * 2 / 5
    :scoop => size.armhole * 7 / 10
    :v_neck => size.armhole * 9 / 10
  }
}

// A drop sleeve has no cap, so its whole width is sewn to the armhole.
fn Cut.upper_arm(self, size: BodySize) -> Int {
  if @sleeve == :drop { 2 * @armhole(size) } else { size.upper_arm + 20 + @fit.ease / 4 }
}

// A shorter sleeve ends partway along the taper from the upper arm to the wrist.
fn Cut.cuff(self, size: BodySize) -> Int {
  taper = @upper_arm(size) - (size.wrist + 20 + @fit.ease / 8)
  @upper_arm(size) - taper * @sleeve_length.percent / 100
}

// A dropped shoulder hangs over the arm, and leaves less of it for the sleeve to cover.
fn Cut.sleeve_seam(self, size: BodySize) -> Int {
  overhang = if @sleeve == :drop { @fit.ease / 4 } else { 0 }
  (size.arm - overhang) * @sleeve_length.percent / 100
}
