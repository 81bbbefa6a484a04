<!doctype html>
<html lang="en">
<meta charset="utf-8">
<title>Cards to cut out</title>
<style>
  @page { margin: 6mm }
  body { margin: 0; text-align: center }
  body, text { font-family: Helvetica, Arial, "Liberation Sans", "DejaVu Sans Condensed", sans-serif }
  svg { display: block; margin: 0 auto; break-inside: avoid }
  svg + svg { break-before: page }
  rect { fill: none; stroke: black; stroke-width: 15 }
  line { stroke: #999; stroke-width: 12 }
  .bold { font-weight: bold }
  .italic { font-style: italic; fill: #333 }
  @media screen { svg { margin-bottom: 10mm } }
  @media print { p { display: none } }
</style>
<p>Print at 100% on A4 or Letter paper, and cut along the black lines.</p>
