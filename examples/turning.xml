<session device="roller">
  <event><Position>0</Position></event>
  <request><SetPosition><NewPosition>100</NewPosition></SetPosition></request>
  <reply><SetPositionResponse/></reply>
  <event><Position>25</Position></event>
  <event><Position>50</Position></event>
  <event><Position>25</Position></event>
</session>
