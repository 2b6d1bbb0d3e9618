<!doctype html>
<html lang="en">
<head>
  <meta charset="utf-8">
  <meta name="viewport" content="width=device-width, initial-scale=1">
  <title>A Mason’s Window Pen</title>
  <meta name="description" content="Sketch a rough Gothic window, and watch it drawn by compass, carved in stone and raised by a treadwheel crane.">
  <link rel="icon" href="/icon.svg">
  %SCRIPTS%
  %STYLES%
</head>
<body></body>
</html>
