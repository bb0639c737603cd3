<!doctype html>
<html lang="en">
<head>
  <meta charset="utf-8">
  <meta name="viewport" content="width=device-width, initial-scale=1">
  <title>Ants Pull the Leaves Together</title>
  <meta name="description" content="A puzzle: haul springy leaves together with chains of weaver ants, and stitch a nest for their queen.">
  <meta name="theme-color" content="#0c1f1a">
  <link rel="icon" href="/icon.svg" type="image/svg+xml">
  %SCRIPTS%
  %STYLES%
</head>
<body></body>
</html>
