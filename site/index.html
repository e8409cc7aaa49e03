<!doctype html>
<html lang="en">
<head>
  <meta charset="utf-8">
  <meta name="viewport" content="width=device-width, initial-scale=1">
  <title>One Winter Under Glass</title>
  <meta name="description" content="Build a village in a snow globe, shake it, and watch the neighbors dig each other out.">
  <meta name="theme-color" content="#0a0d1c">
  %SCRIPTS%
  %STYLES%
</head>
<body></body>
</html>
