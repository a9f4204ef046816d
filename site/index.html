<!doctype html>
<html lang="en">
<head>
  <meta charset="utf-8">
  <meta name="viewport" content="width=device-width, initial-scale=1">
  <title>The Onion Road Tolls</title>
  <meta name="description" content="Send loads of onions to market, and deduce each village’s toll from what arrives.">
  <link rel="icon" href="/onion.svg">
  %SCRIPTS%
  %STYLES%
</head>
<body></body>
</html>
