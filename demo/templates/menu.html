<a href="/menu?city={{city}}" title="{{dish}}">Menu</a>
<p title="{{+hours}}">{{+hours}}</p>
{{*courses}}<h2>{{course}}</h2>
<p>{{*dishes}}{{name}}{{,}}, {{:}}Coming soon{{/}}</p>
{{/}}{{>fee.html}}
