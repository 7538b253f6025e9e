<!doctype html>
<html lang="en">
<head>
  <meta charset="utf-8">
  <meta name="viewport" content="width=device-width, initial-scale=1">
  <title>Domain Names and Handoffs</title>
  <meta name="description" content="See which record answers a DNS lookup, and what a move, a delegation or a wildcard would hide.">
  %SCRIPTS%
  %STYLES%
</head>
<body></body>
</html>
