<!doctype html>
<html lang="en">
<head>
  <meta charset="utf-8">
  <meta name="viewport" content="width=device-width, initial-scale=1">
  <title>Sock Lot Shortfall Board</title>
  <link rel="icon" href="/sock.svg">
  %SCRIPTS%
  %STYLES%
</head>
<body></body>
</html>
