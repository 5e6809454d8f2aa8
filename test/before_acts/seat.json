"{\"announced\":[{\"id\":\"0668a13e0dc4a8caf2c912f028f12ae7\",\"what\":\"The house lights go out\",\"timing\":{\"earliest\":20,\"latest\":30},\"length\":15,\"kind\":\"darkness\",\"intensity\":\"strong\"}],\"warnings\":[{\"landmark\":{\"id\":\"0668a13e0d4b907b43400c529ada0f8f\",\"what\":\"The keeper lights a lamp\",\"timing\":{\"earliest\":240,\"latest\":300}},\"effects\":[{\"id\":\"0668a13e0de7d084d580363d4f556506\",\"what\":\"A door slams\",\"timing\":{\"earliest\":360,\"latest\":420},\"length\":2,\"kind\":\"bang\",\"intensity\":\"moderate\"}]},{\"landmark\":{\"id\":\"0668a13e0d66e864cdaff0c504494032\",\"what\":\"The keeper puts on a coat\",\"timing\":{\"earliest\":720,\"latest\":780}},\"effects\":[{\"id\":\"0668a13e0da568c8fa62dd3b5a4f4ad7\",\"what\":\"Thunder\",\"timing\":{\"earliest\":900,\"latest\":960},\"length\":10,\"kind\":\"bang\",\"intensity\":\"intense\"}]},{\"landmark\":{\"id\":\"0668a13e0d3038a0e7982cadafcbf3dc\",\"what\":\"The cat hides\",\"timing\":{\"earliest\":840,\"latest\":880}},\"effects\":[{\"id\":\"0668a13e0d8240f15dc5c7c8fca69ff3\",\"what\":\"Lightning\",\"timing\":{\"earliest\":930,\"latest\":990},\"length\":20,\"kind\":\"flash\",\"intensity\":\"strong\"}]}],\"calm\":[]}"