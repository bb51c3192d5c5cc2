<!doctype html>
<html lang="en">
<head>
  <meta charset="utf-8">
  <meta name="viewport" content="width=device-width, initial-scale=1">
  <title>Mistaken for the Admiral</title>
  <meta name="description" content="Dress a crab in sponges and weed, get mistaken for different reef citizens, and leave each of them to live with what you did.">
  <link rel="icon" href="/icon.svg" type="image/svg+xml">
  %SCRIPTS%
  %STYLES%
</head>
<body></body>
</html>
