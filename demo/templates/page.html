<!doctype html>
<meta charset="utf-8">
<title>Now delivering in {{city}}</title>
<h1>Hello, {{city}}!</h1>
{{?is_open}}{{>menu.html}}{{:}}{{>notice.html}}{{/}}<a href="{{help_link}}">Get help</a>
